// Finds the fault in bytes that aren't UTF-8, whether they're a text or a verbatim message.

part proofs/utf8

// The bytes mustn't be valid.
pub fn first_fault(bytes: [u8]) -> Size {
  bytes.find_invalid_utf8() else panic("bytes that aren't UTF-8 have a fault")
}

// Finds the fault in bytes that aren't UTF-8, whether they're a text or a verbatim message.

part proofs/utf8

pub fn first_fault(bytes: [u8]) -> Size {
  proved require not is_utf8(bytes)

  claim never panics
  claim is_first_fault(bytes, result)

  bytes.find_invalid_utf8() else panic("bytes that aren't UTF-8 have a fault")
}

// What it means for an outlook to be that of a character.

part of outlook

pub spec fn Outlook.is_for(self, char: Char) -> Bool {
  @first_row == Int(char) / window_step - reach
}

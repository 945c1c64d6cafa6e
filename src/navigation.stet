// What a screen or a dialog tells its caller about where the tester goes next.

pub type NextScreen =
  | same
  | tests(added_row: Size)  // The Tests screen, with the cursor on a row that was just added.

pub type DialogState = open | closed

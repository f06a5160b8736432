// Bytes `start..end` of a text.
pub data Range { start: Size, end: Size }

import ./music/melody { Melody }
import ./music/notation

pub fn tune(text: Str) -> Melody { notation.parse(text) else panic("not a tune: {text}") }

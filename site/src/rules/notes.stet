// The musician's names for frequencies.

const names = ["C", "C♯", "D", "D♯", "E", "F", "F♯", "G", "G♯", "A", "A♯", "B"]

// The nearest note, in semitones, numbered as in MIDI so that 440 Hz is 69.
pub fn number(hertz: F64) -> Int {
  (69.0 + 12.0 * (hertz / 440.0).log2()).round().to_int_clamped(12, 143)
}

// Such as "F♯6".
pub fn name(hertz: F64) -> Text { "{names[number(hertz) % 12]}{number(hertz) / 12 - 1}" }

expect name(440.0) == "A4" and name(1480.0) == "F♯6"
expect name(987.8) == "B5" and name(1046.5) == "C6"

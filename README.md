# rangelog
A lossless compressor for a ship's satellite range measurements, as a Stet package. SPEC.md says what it's for, and NOTES.md has the rules that it keeps.

// Turns the plain numbers that a caller gives into the library's own types, or refuses them.
part of saw

// Returns the saw, and the limit on overtaking.
fn checked_settings(settings: Settings) -> (Saw, Count) {
  kerf = Distance.of(settings.kerf) else fail Problem.bad_settings
  min_offcut = Length.of(settings.min_offcut) else fail Problem.bad_settings
  max_overtakes = Count.of(settings.max_overtakes) else fail Problem.bad_settings
  (Saw { kerf, min_offcut }, max_overtakes)
}

fn checked_length(length: Int) -> Length { Length.of(length) else fail Problem.bad_length }

fn checked_line(line: Line) -> OwedLine {
  if line.count < 1 { fail Problem.bad_count }
  OwedLine { material: line.material, length: checked_length(line.length), owed: line.count }
}

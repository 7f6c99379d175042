// The counts that `check` prints.
part of output

pub fn summary(file: StatsFile, audit: Audit) -> Text {
  claim result.ends_with(
    "totals that disagree between rings: {audit.disagreements.size}\n".bytes
      + "live slots that differ from the old reader: {audit.mismatches.size}\n".bytes
  )

  var updated = if file.was_updated() { format_time(file.newest(:minute).start()) } else { "never" }
  if audit.missing_update is not none { updated.add(", missing from the minute ring") }

  var text = "last update: {updated}\n"
  for resolution in Resolution.all {
    text.add("{resolution.name} slots: {count_slots(file.ring(resolution))}\n")
  }

  text.add("totals that disagree between rings: {audit.disagreements.size}\n")
  text.add("live slots that differ from the old reader: {audit.mismatches.size}\n")
  text
}

fn count_slots(ring: [(Period, Slot)]) -> Text {
  claim result
    == "{ring.count(((_, slot)) => slot is :live(_))} live, ".bytes
      + "{ring.count(((_, slot)) => slot is :stale(_))} stale, ".bytes
      + "{ring.count(((_, slot)) => slot is :unused)} unused, ".bytes
      + "{ring.count(((_, slot)) => slot is :damaged)} damaged".bytes

  var live = 0, stale = 0, unused = 0, damaged = 0
  for (_, slot) in ring {
    match slot {
      :live(_) => live += 1
      :stale(_) => stale += 1
      :unused => unused += 1
      :damaged => damaged += 1
    }
  }

  "{live} live, {stale} stale, {unused} unused, {damaged} damaged"
}

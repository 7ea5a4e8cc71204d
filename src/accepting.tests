import ../salvager
import ./loading { accepted, salvage }
import ./samples {
  closed_by, moby, moby_head, raw, record_of, sharing_terminator, stored_in, swapped, whale,
  whale_mended, without_codes,
}

test "a quarantined record is accepted by its first proposal" {
  expect accepted(raw(whale + each("", "TAPE 7")), :different_text) == raw(whale_mended)
  expect accepted(without_codes(raw(whale)), :no_leader) == without_codes(raw(whale_mended))
  expect accepted(raw(moby.replace("^", "\n\r")), :no_fit) == raw(moby)
}

test "nothing is accepted for a sound or repaired record, or without a proposal" {
  [finding] = salvage(raw(each(moby, moby[..107], "\r\n", "TAPE 7", "{moby_head}^a^b]")))
    else panic("it should be one stretch")
  expect salvager.accept(finding) is none
}

test "a record that was cut short isn't accepted" {
  damaged = "{moby_head}~67026020~1 $aMelville, Herman.~10$aMoby~"
  expect accepted(raw(damaged), :cut_short) is none
}

test "a tie isn't accepted, even if its leader is spoiled" {
  tied = each(
    swapped(raw(moby), "20^1", "201^"),
    sharing_terminator(swapped(raw(moby), "20^1", "201^")),
    raw("00068nam a2200049 a 45006500010     6510008     ^ 0$aSea^ 0$aJapan^]"),
  )

  expect accepted(tied, :ambiguous) is none
  expect accepted(without_codes(tied), :no_leader) is none
}

test "a record whose lengths fit two ends isn't accepted" {
  stale = sharing_terminator(stored_in(["001a", "24510$aétudes"], [0, 1], in_characters: true))
  expect accepted(swapped(stale, "des", "de]s"), :no_fit) is none
}

test "a record with too many repairs to compare is accepted by its plain reading" {
  uniform = record_of(List<Text>.filled(300, "009aaa"))
  expect accepted(uniform.replace(raw("a^"), "a\r\n"), :too_tangled) == uniform
}

test "a record with line feeds for terminators is accepted only if it's cut at those" {
  stand_in = each("\n", "\u{0}")
  expect accepted(closed_by(raw(whale), stand_in), :different_text) == raw(whale_mended)

  moved = raw("{moby_head}^670260201 $aMelville, Herman.^^10$aMoby Dick.^]")
  expect accepted(closed_by(moved, stand_in), :terminator_or_text) is none
}

test "with a line feed too many, the first proposal is accepted though it keeps some" {
  damaged = "{moby_head}~67026020~1 $aMelville,~Herman~10$aMoby Dick.~]"
  expect accepted(raw(damaged), :terminator_or_text)
    == swapped(raw(moby), ", Herman.", ",\nHerman\n")
}

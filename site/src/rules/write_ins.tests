import ./birds { listed, on_checklist }

expect likely_parent("Herring Gull (Vega)", on_checklist) == listed(:herring_gull)
expect likely_parent("ivory gull", on_checklist) == :unidentified(:gull)
expect likely_parent("Dovekie", on_checklist) == :unidentified(:bird)

test "a name that doesn't name one bird can't be written in" {
  expect not can_write_in(
    each(" ", "(-)", "alcid sp.", "Unidentified jaeger", "Iceland/Glaucous Gull")
  )
}

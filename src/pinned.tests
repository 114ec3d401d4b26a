// Pins every line of the trace and the report on hundreds of nights, by digests. A change that's
// meant to alter them has to take the digests again, and any other has to leave them as they are.
import codec
import sha256
import ./made_up
import ./nights { watch }
import ./tracing

fn trace_and_report(text: Str, seed: Int) -> Text {
  var said = ""
  run = watch(text, (world, happenings) => {
    for happening in happenings { said.add(tracing.line(world.scenario, happening)) }
  }, u64(seed))

  said + run.report()
}

test "300 nights without copies=2 have their pinned traces and reports" {
  set_time_limit(120s)
  var said = ""
  for shape in 0..100 {
    for text in [
      made_up.scenario_text(shape),
      made_up.long_night_text(shape),
      made_up.racks_text(shape),
    ] {
      said = codec.hex(sha256.sha256(said + trace_and_report(text, shape)))
    }
  }

  expect said == "de7a121e68ea40df3d1dd9f0d1e7559629c05e5b604cb6e363a976c89a380209"
}

// A priority above 0 shows only in the lost blocks' headings, which are put back here.
test "200 mixed nights have their pinned traces and reports, with any one priority on every line" {
  set_time_limit(120s)
  is_raised = each(false, true)
  var digest = ""
  for shape in 0..200 {
    priority = if is_raised { 1 + shape % 9 } else { 0 }
    said = trace_and_report(
      made_up.mixed_text(shape).replace(" rate=", " priority={priority} rate="),
      shape,
    )
    digest = codec.hex(
      sha256.sha256(
        digest + if is_raised { said.replace(" of priority {priority}", "") } else { said }
      )
    )
  }

  expect digest == "cea11775dab2f2c821af1d97f7932746128de530ec2bad723994d7bd88fea2bf"
}

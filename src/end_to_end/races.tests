// Two commands in one folder at the same time.
import server/scenarios { check_concurrent }
import ./writers { Writer, state_readers, with_layers }

test "two commands at once act as if one ran after the other" (first: Writer) with scenarios {
  set_time_limit(300s)
  second = each(Writer.all)
  with_layers(() => check_concurrent(first.arguments, second.arguments, reads: state_readers))
}

test "restoring and withdrawing one claim at once is like doing one and then the other"
    with scenarios {
  set_time_limit(300s)
  with_layers(() => {
    check_concurrent(Writer.restore.arguments, "store withdraw 5", reads: state_readers)
  })
}

test "a reader sees the store before a command or after it" with scenarios {
  set_time_limit(300s)
  (reader, writer) = ("store cluster will", each(Writer.all).arguments)
  (first, second) = each((reader, writer), (writer, reader))
  with_layers(() => check_concurrent(first, second, reads: state_readers))
}

test "a preview sees the store before a command or after it" with scenarios {
  set_time_limit(300s)
  (reader, writer) = ("store revise revision.tsv --preview", each(Writer.all).arguments)
  with_layers(() => check_concurrent(reader, writer, reads: state_readers))
}

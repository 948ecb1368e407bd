// Two commands in one folder at the same time.
import server/scenarios { check_concurrent }
import ./writers { Writer, restore_link, state_readers, with_layers, with_withdrawn_link }

test "two commands at once act as if one ran after the other" (first: Writer, second: Writer)
    with scenarios {
  set_time_limit(300s)
  with_layers(() => check_concurrent(first.arguments, second.arguments, reads: state_readers))
}

test "a restoration and another command at once act as if one ran after the other" with scenarios {
  set_time_limit(300s)
  others: List<Text> = [restore_link, "store withdraw 5", "store cluster will"]
  other = each(others + Writer.all.map(writer => "{writer.arguments}"))
  with_withdrawn_link(() => check_concurrent(restore_link, other, reads: state_readers))
}

test "a reader sees the store before a command or after it" with scenarios {
  set_time_limit(300s)
  (reader, writer) = ("store cluster will", each(Writer.all).arguments)
  (first, second) = each((reader, writer), (writer, reader))
  with_layers(() => check_concurrent(first, second, reads: state_readers))
}

test "a preview sees the store before a command or after it" with scenarios {
  set_time_limit(300s)
  (reader, writer) = ("store revise revision.tsv --preview", each(Writer.all).arguments)
  with_layers(() => check_concurrent(reader, writer, reads: state_readers))
}

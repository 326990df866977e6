import system { FakeLog, FakeStdout }

test "the messages fall into three topics" {
  var stdout = FakeStdout.new()
  code = with Console = edit stdout, Log = FakeLog.new() { main() }
  expect code == 0
  expect stdout.out.utf8_lossy() == """
    2 topics score 0.21
    3 topics score 0.51
    4 topics score 0.36

    please refund this order
      0.60  please refund this order
      0.48  refund this broken order
      0.44  please refund my order

    where is my parcel
      0.60  where is my parcel
      0.63  where is my parcel now
      0.49  my parcel is late
      0.50  where is the parcel

    i forgot my password
      0.43  i forgot my password
      0.39  forgot password again
      0.67  i forgot my old password

    """
}

fn sent_once(text: Str) -> Message { Message { text, times_sent: 1 } }

test "a blank message is 0 from another, and 100 from one with words" {
  blank = sent_once(each("", "   ", "\t\n"))
  parcel = sent_once("where is my parcel")
  expect difference(sent_once(""), blank) == 0
  expect difference(blank, parcel) == 100 and difference(parcel, blank) == 100
}

test "a blank message is grouped with the rest" {
  found = medoids.cluster(messages + [sent_once("")], 2, 4, difference)
  expect found.best.groups.sum(group => group.members.size) == messages.size + 1
}

test "any messages can be grouped" (first: Text, others: List<Text>) {
  given = [sent_once(first)] + others.map(text => sent_once(text))
  expect medoids.cluster(given, 1, 1, difference).best.group_of.size == given.size
}

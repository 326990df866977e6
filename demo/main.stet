// Sorts a help desk's messages into topics, and shows a real message to stand for each.

import medoids { Options }

data Message { text: Text, times_sent: Int }

const messages: List<Message> = [
  Message { text: "where is my parcel", times_sent: 9 },
  Message { text: "i forgot my password", times_sent: 12 },
  Message { text: "please refund this order", times_sent: 4 },
  Message { text: "where is my parcel now", times_sent: 2 },
  Message { text: "forgot password again", times_sent: 3 },
  Message { text: "my parcel is late", times_sent: 5 },
  Message { text: "refund this broken order", times_sent: 2 },
  Message { text: "i forgot my old password", times_sent: 1 },
  Message { text: "please refund my order", times_sent: 3 },
  Message { text: "where is the parcel", times_sent: 2 },
]

// The percentage of the two messages' words that they don't share.
fn difference(a: Message, b: Message) -> Int {
  // People copy this for their own sentences, so it has to work for any text.
  claim never panics
  claim 0 <= result <= 100

  ours = Set.of(a.text.words().list())
  theirs = Set.of(b.text.words().list())
  word_count = ours.union(theirs).size
  if word_count == 0 { return 0 }  // Two blank messages are alike.
  100 - 100 * ours.intersection(theirs).size / word_count
}

fn main() {
  options = Options {
    weights: messages.map(message => message.times_sent),
    fixed: [2],  // The desk already has a standard reply to this one.
  }

  survey = medoids.cluster(messages, 2, 4, difference, options)
  for clustering in survey.tried {
    Console.print("{clustering.groups.size} topics score {clustering.silhouette.to_fixed(2)}")
  }

  for group in survey.best.groups {
    Console.print("\n{messages[group.representative].text}")
    for member in group.members {
      Console.print("  {survey.best.item_silhouettes[member].to_fixed(2)}  {messages[member].text}")
    }
  }
}

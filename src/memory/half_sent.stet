// Counts the payloads that have begun to arrive. The runtime's count of the memory in use is a
// sample, and a thousand payloads can begin between two samples.
import ../terms { PayloadSize }

pub shared port HalfSent = Payloads { total, add, remove }

// A payload counts for as long as its hold lasts, however its connection ends.
pub unique type Hold { topic: Text } cleanup HalfSent.remove(topic)

type Entry { size: PayloadSize, is_topic_reserved: Bool }

// A topic has one publisher, so it has one half-sent payload at most.
pub type Payloads { by_topic: Map<Text, Entry> = Map(), reserved: Int = 0, unreserved: Int = 0 }
  claim @reserved
    == @by_topic.values().sum(each => if each.is_topic_reserved { each.size } else { 0 })
  claim @unreserved
    == @by_topic.values().sum(each => if each.is_topic_reserved { 0 } else { each.size })

pub fn Payloads.new() -> Payloads { Payloads {} }

// The bytes of topics that had a reservation when their payloads began, or of those that had none.
pub fn Payloads.total(self, is_topic_reserved: Bool) -> Int {
  if is_topic_reserved { @reserved } else { @unreserved }
}

// Returns none if that would take the total for its kind of topic past `room`.
pub fn Payloads.add(
  edit self,
  topic: Str,
  size: PayloadSize,
  is_topic_reserved: Bool,
  room: Size,
) -> Hold? {
  claim (result is not none) == ((old self).total(is_topic_reserved) + size <= room)
  claim @total(is_topic_reserved) <= max((old self).total(is_topic_reserved), room)
  claim @total(not is_topic_reserved) == (old self).total(not is_topic_reserved)
  claim result is none or @by_topic.get(topic) == Entry { size, is_topic_reserved }

  if @by_topic.has(topic) { panic("a topic has one half-sent payload at most") }
  if @total(is_topic_reserved) > room - size { return none }
  @by_topic[topic] = Entry { size, is_topic_reserved }
  if is_topic_reserved { @reserved += size } else { @unreserved += size }
  Hold { topic }
}

pub fn Payloads.remove(edit self, topic: Str) {
  claim not @by_topic.has(topic)

  entry = @by_topic.swap_remove(topic) else return
  if entry.is_topic_reserved { @reserved -= entry.size } else { @unreserved -= entry.size }
}

// The state that all connections share. It's edited in place, so a panic here would end the server.
must only panic explicitly

import ./terms { Declaration, Name, Payload, Tick }
import ./topic { Topic, Violation }

pub shared port Hub = Broker { current_tick, tick, declare, publish, remove_publisher }

pub type Broker { now: Tick = 0, topics: Map<Text, Topic> = Map() }

pub fn Broker.new() -> Broker { Broker {} }

pub fn Broker.current_tick(self) -> Tick { @now }

pub fn Broker.tick(edit self) { @now = Tick.of(@now + 1) else panic("the ticks ran out") }

pub type DeclareReply = declared | taken

// A topic has one publisher at a time, so nobody can use up another's allowance.
pub fn Broker.declare(edit self, name: Name, declaration: Declaration) -> DeclareReply {
  if @topics.has(name) { return :taken }
  @topics[name] = Topic.new(declaration)
  :declared
}

pub type PublishReply = accepted(Tick) | refused(Violation)

pub fn Broker.publish(edit self, name: Str, payload: Payload) -> PublishReply {
  edit topic = @topics.get(name) else panic("a topic lasts as long as its publisher")
  if topic.violation(payload.size, @now) is some(violation) { return :refused(violation) }
  topic.record_message(@now)
  :accepted(@now)
}

pub fn Broker.remove_publisher(edit self, name: Str) { @topics.swap_remove(name) }

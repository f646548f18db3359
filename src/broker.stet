// The state that all connections share. It's edited in place, so a panic here would end the server.
must only panic explicitly

import ./terms { Declaration, Name }

pub shared port Hub = Broker { declare, remove_publisher }

type Topic { declaration: Declaration }

pub type Broker { topics: Map<Text, Topic> = Map() }

pub fn Broker.new() -> Broker { Broker {} }

pub type DeclareReply = declared | taken

// A topic has one publisher at a time, so nobody can use up another's allowance.
pub fn Broker.declare(edit self, name: Name, declaration: Declaration) -> DeclareReply {
  if @topics.has(name) { return :taken }
  @topics[name] = Topic { declaration }
  :declared
}

pub fn Broker.remove_publisher(edit self, name: Str) { @topics.swap_remove(name) }

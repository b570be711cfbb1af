// Makes up a script from a seed: organizers who wander and edit at once, amid every kind of fault.
import cli
import random
import ./network { Delay }
import ./script { Ask, Deed, Script, Step, is_within_limits, max_replicas }

pub type Count = Int where 1 <= it <= 1 << 56  // Any Size but 0.
pub type ReplicaCount = Int where 1 <= it <= max_replicas
pub type StepCount = Int where 0 <= it <= 1_000_000

pub data Shape {
  replicas: ReplicaCount = 3,  // how many replicas
  organizers: Count = 3,       // how many organizers
  talks: Count = 4,            // how many talks they edit
  steps: StepCount = 100,      // how many requests, faults and waits
}

pub Shape is cli.Cli

const venues: List<Text> = ["hall", "annex", "library", "cafe", "hotel"]
const people: List<Text> = ["ann", "bob", "cy", "dee", "eli"]
const topics: List<Text> = ["keynote", "panel", "workshop", "demos", "posters"]
const rooms: List<Text> = ["Auditorium", "Room A", "Room B"]

// How often each kind of step comes up. Repairs outweigh damage, so that work gets done.
table Kind | weight: F64 {
  view     | 28.0
  change   | 22.0
  retry    | 6.0
  wait     | 24.0
  crash    | 2.0
  restart  | 10.0
  cut      | 3.0
  mend     | 6.0
  lose     | 1.5
  repeat   | 1.0
  delay    | 1.0
  settle   | 0.5
}

type Generator { shape: Shape, rng: random.Rng }

pub fn generate(shape: Shape, seed: Int) -> Script {
  claim is_within_limits(result)

  // The network draws from this seed too, so the script has a stream of its own.
  var generator = Generator { shape, rng: random.stream(seed, 1) }
  var steps = rough_network()
  for _ in 0..shape.steps {
    step = generator.step()
    steps.push(step)
    if step is :settle { steps += rough_network() }
  }

  Script { replicas: List.filled_by(shape.replicas, id => nth_name(venues, id)), steps }
}

fn rough_network() -> List<Step> {
  [:lose(15), :repeat(15), :delay(Delay { shortest: 5ms, longest: 300ms })]
}

// Once the names run out, they come around again with a number, as in "hall2".
fn nth_name(names: [Text], position: Size) -> Text {
  name = names[position % names.size]
  if position < names.size { name } else { "{name}{position / names.size + 1}" }
}

fn Generator.step(edit self) -> Step {
  drawn = @rng.weighted(Kind.all.map(kind => kind.weight)) else panic("the weights are positive")
  replica = @rng.below(@shape.replicas)
  match Kind.all[drawn] {
    :view => @ask(replica, :view)
    :change => {
      deed = @change()
      @ask(replica, deed)
    }
    :retry => @ask(replica, :retry)
    :wait => @wait()
    :crash => :crash(replica)
    :restart => :restart(replica)
    :cut | :mend if @shape.replicas == 1 => @wait()  // A replica that's alone has no links.
    :cut => :cut(replica, @peer_of(replica))
    :mend => :mend(replica, @peer_of(replica))
    :lose => :lose(@rng.below(50))
    :repeat => :repeat(@rng.below(50))
    :delay => {
      // The longest delays outlast a session's patience, so requests arrive after it has moved on.
      longest = @rng.choice([50ms, 300ms, 1s, 5s]) else panic("there are delays to choose from")
      :delay(Delay { shortest: 5ms, longest })
    }
    :settle => :settle
  }
}

fn Generator.ask(edit self, replica: Size, take deed: Deed) -> Step {
  organizer = nth_name(people, @rng.below(@shape.organizers))
  :ask(Ask { organizer, replica, deed, in_background: @rng.chance(0.6) })
}

fn Generator.change(edit self) -> Deed {
  talk = nth_name(topics, @rng.below(@shape.talks))
  if @rng.chance(0.15) { return :change(talk, none) }
  hour = @rng.between(9, 17)
  room = rooms[@rng.below(rooms.size)]
  :change(talk, "{hour.zero_pad(2)}:00 {room}")
}

fn Generator.wait(edit self) -> Step { :wait(@rng.between(1, 1000) * 1ms) }

fn Generator.peer_of(edit self, replica: Size) -> Size {
  (replica + @rng.between(1, @shape.replicas - 1)) % @shape.replicas
}

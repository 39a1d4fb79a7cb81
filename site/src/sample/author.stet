// Writes made-up histories into a register, with each date given as so many days ago.
import ../rules/days { Day }
import ../rules/home { HomeId }
import ../rules/listing { AgentId, Asking, Ending, Event, FallenOffer, Part }
import ../rules/names { Name }
import ../rules/register { Register, Terms }

pub table Broker | person: Name      | agency: Str {
  dana           | "Dana Whitlock"   | "Whitlock & Rowe"
  marcus         | "Marcus Oyelaran" | "Keystone Homes"
  priya          | "Priya Raman"     | "Harborlight Realty"
  tom            | "Tom Brandt"      | "Fresh Start Estates"
  lucia          | "Lucía Ferrer"    | "Keystone Homes"
  wen            | "Wen Zhao"        | "Zhao Property"
}

// Prices are in thousands of dollars.
pub type Step =
  | repriced(ago: Int, thousands: Int)
  | offered(ago: Int, fell_ago: Int, reason: Text)
  | withdrawn(ago: Int)
  | sold(ago: Int, thousands: Int)

pub type Author {
  pub readonly register: Register,
  today: Day,
  agents: List<AgentId>,
  home: HomeId? = none,
  part: Part = :whole,
}

pub fn Author.new(today: Day) -> Author {
  var register = Register()
  agents = Broker.all.map(it => register.put_agent(none, it.person, it.agency))
  Author { register, today, agents }
}

// The listings that follow are for this home.
pub fn Author.begin_home(edit self, address: Name, neighborhood: Name) {
  @home = @register.put_home(none, address, neighborhood)
  @part = :whole
}

// The listings that follow are for this apartment of the current home.
pub fn Author.begin_apartment(edit self, name: Name) {
  @part = :apartment(@register.put_apartment(@current_home(), none, name))
}

pub fn Author.list(edit self, broker: Broker, ago: Int, thousands: Int, steps: [Step]) {
  opening = Asking { day: @today - ago, price: thousands * 1000 }
  terms = Terms { agent: @agents[Int(broker)], part: @part, opening }
  id = @register.put_listing(@current_home(), none, terms)
  for step in steps { @register.record(@current_home(), id, @event(step)) }
}

fn Author.current_home(self) -> HomeId { @home else panic("no home has been begun") }

fn Author.event(self, step: Step) -> Event {
  match step {
    :repriced(ago, thousands) => :price(Asking { day: @today - ago, price: thousands * 1000 })
    :offered(ago, fell_ago, reason) =>
      :offer(FallenOffer { accepted: @today - ago, fell: @today - fell_ago, reason })
    :withdrawn(ago) => :end(Ending { day: @today - ago })
    :sold(ago, thousands) => :end(Ending { day: @today - ago, sold_for: thousands * 1000 })
  }
}

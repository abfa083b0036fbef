// What drivers and the attendant read.
import unicode
import zone { Zone }
import ./visits { Stage, Visit }
import ./yard { Ticket }

fn kilograms(kg: Int) -> Text { "{kg.with_commas()} kg" }
fn local_time(at: Moment, local: Zone) -> Text { local.format("%Y-%m-%d %H:%M %Z", at) }

table stage_words(stage: Stage) -> Str {
  :arrival(:dump)    => "arrived to dump"
  :arrival(:collect) => "arrived to collect"
  :arrival(:both)    => "arrived to dump and collect"
  :between           => "weighed again"
  :departure         => "departed"
}

fn weighings_table(visit: Visit, local: Zone) -> Text {
  var rows = List<List<Text>>()
  for weighing in visit.weighings {
    rows.push([local_time(weighing.at, local), stage_words(weighing.stage), kilograms(weighing.kg)])
  }

  unicode.format_table(rows, [:left, :left, :right])
}

pub fn ticket_text(ticket: Ticket, local: Zone) -> Text {
  var loads = List<List<Text>>()
  for load in ticket.loads {
    label = match load.cargo {
      :rubble => "Rubble dumped"
      :stone => "Stone collected"
    }

    loads.push([label, kilograms(load.kg)])
  }

  "Ticket {ticket.number}\nTruck {ticket.visit.truck}, visit {ticket.visit.number}\n\n"
    + "{weighings_table(ticket.visit, local)}\n{unicode.format_table(loads, [:left, :right])}"
}

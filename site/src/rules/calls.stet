// The lines of a session's call list, with one for each player.
import csv
import fields
import ./agenda { Agenda }
import ./hiring { Bill, Booking, Section }
import ./score { Instrument }
import ./terms { Extras, Money }
import ./words

const payroll_headings: List<Text> = [
  "Session", "Date", "Chair", "Player", "Call", "Release", "Minutes idle", "Fee",
  "Doubles", "Principal", "Doubling", "Cartage", "On-costs", "Total",
]

// `call` and `release` are in minutes from the session's start, and the lengths are in minutes too.
pub data Call {
  chair: Text,
  player: Text,
  doubles: Text,
  call: Int,
  release: Int,
  playing: Int,
  idle: Int,
  // The time that the fee is for, or none if it's the agreed fee.
  paid: Int?,
  fee: Money,
  extras: Extras,
  total: Money,
}

pub Call is fields.Fields

// A line names its own chair and that chair's player, and has their booking's figures.
spec fn is_line_for(line: Call, instrument: Instrument, booking: Booking) -> Bool {
  names = instrument.players
  line.chair == "{instrument.name} {booking.chair}"
    and line.player
      == (if 1 <= booking.chair <= names.size { names[booking.chair - 1] } else { "" })
    and line.doubles == booking.doubles.join(", ")
    and (line.call, line.release) == (booking.call, booking.release)
    and (line.playing, line.idle) == (booking.playing, booking.idle)
    and line.fee == booking.fee
    and (match booking.basis {
      :clock => line.paid == booking.minutes_by_clock
      :agreed => line.paid is none
      :guaranteed(minutes) => line.paid == minutes
    })
    and (line.extras, line.total) == (booking.extras, booking.total())
}

spec fn players_in(sections: [Section]) -> Int { sections.sum(section => section.bookings.size) }

pub fn calls(bill: Bill) -> List<Call> {
  // Everyone who's hired has a line, so the page's count of players is the number of lines. These
  // two say the same, but the prover needs the sum spelled out, to follow it through the loop.
  claim result.size == bill.sections.sum(section => section.bookings.size)
  claim result.size == bill.players()

  // The lines and the room add up to the total.
  claim result.sum(line => line.total.units) + bill.room_fee.units == bill.total.units

  // A player's total is exactly its five parts.
  claim every line in result {
    line.total.units
      == line.fee.units
        + line.extras.premium.units
        + line.extras.doubling.units
        + line.extras.cartage.units
        + line.extras.on_costs.units
  }

  // The lines go section by section and chair by chair.
  claim every at, section in bill.sections {
    every seat, booking in section.bookings {
      is_line_for(result[players_in(bill.sections[..at]) + seat], section.instrument, booking)
    }
  }

  var lines = List<Call>()
  for at, section in bill.sections {
    invariant lines.sum(line => line.total.units)
      == bill.sections[..at].sum(done => done.bookings.sum(booking => booking.total().units))

    lines.append(section.bookings.map(booking => call_for(section, booking)))
  }

  lines
}

fn call_for(section: Section, booking: Booking) -> Call {
  Call {
    chair: "{section.instrument.name} {booking.chair}",
    player: section.instrument.players.get(booking.chair - 1) else "",
    doubles: booking.doubles.join(", "),
    call: booking.call,
    release: booking.release,
    playing: booking.playing,
    idle: booking.idle,
    paid: match booking.basis {
      :clock => booking.minutes_by_clock
      :agreed => none
      :guaranteed(minutes) => minutes
    },
    fee: booking.fee,
    extras: booking.extras,
    total: booking.total(),
  }
}

// The room has a line too, so that the Total column adds up to what the sessions cost.
pub fn as_csv(agendas: [Agenda]) -> Text {
  var out = csv.Writer.for_people(',')
  out.write_row(payroll_headings)
  for agenda in agendas {
    session = agenda.session
    (name, date) = (session.name, "{session.date}")
    for line in calls(agenda.bill) {
      (call, release) = (words.clock(session, line.call), words.clock(session, line.release))
      out.write_row([
        name,
        date,
        line.chair,
        line.player,
        call,
        release,
        "{line.idle}",
        "{line.fee}",
        line.doubles,
        "{line.extras.premium}",
        "{line.extras.doubling}",
        "{line.extras.cartage}",
        "{line.extras.on_costs}",
        "{line.total}",
      ])
    }

    (start, end) = (words.clock(session, 0), words.clock(session, agenda.bill.running_time))
    fee = "{agenda.bill.room_fee}"
    out.write_row([name, date, "Room", "", start, end, "", fee, "", "", "", "", "", fee])
  }

  // Excel needs this mark, or it garbles accents.
  "\u{feff}{out.take_text()}"
}

// The lines of a session's call list, with one for each player.
import csv
import fields
import ./agenda { Agenda }
import ./hiring { Bill, Booking, Section }
import ./terms { Money }
import ./words

// `call` and `release` are in minutes from the session's start, and the lengths are in minutes too.
pub data Call {
  chair: Text,
  player: Text,
  call: Int,
  release: Int,
  playing: Int,
  idle: Int,
  paid: Int,
  fee: Money,
}

pub Call is fields.Fields

pub fn calls(bill: Bill) -> List<Call> {
  // Everyone who's hired has a line, and the lines and the room add up to the total.
  claim result.size == bill.sections.sum(section => section.bookings.size)
  claim result.sum(line => line.fee.units) + bill.room_fee.units == bill.total.units

  var lines = List<Call>()
  for at, section in bill.sections {
    invariant lines.sum(line => line.fee.units)
      == bill.sections[..at].sum(done => done.bookings.sum(booking => booking.fee.units))

    lines.append(section.bookings.map(booking => call_for(section, booking)))
  }

  lines
}

fn call_for(section: Section, booking: Booking) -> Call {
  Call {
    chair: "{section.instrument.name} {booking.chair}",
    player: section.instrument.players.get(booking.chair - 1) else "",
    call: booking.call,
    release: booking.release,
    playing: booking.playing,
    idle: booking.idle,
    paid: booking.paid_minutes,
    fee: booking.fee,
  }
}

// The room has a line too, so that the fees add up to the total.
pub fn as_csv(agendas: [Agenda]) -> Text {
  var out = csv.Writer.for_people(',')
  out.write_row(["Session", "Date", "Chair", "Player", "Call", "Release", "Minutes idle", "Fee"])
  for agenda in agendas {
    session = agenda.session
    (name, date) = (session.name, "{session.date}")
    for line in calls(agenda.bill) {
      (call, release) = (words.clock(session, line.call), words.clock(session, line.release))
      out.write_row([
        name,
        date,
        line.chair,
        line.player,
        call,
        release,
        "{line.idle}",
        "{line.fee}",
      ])
    }

    (start, end) = (words.clock(session, 0), words.clock(session, agenda.bill.running_time))
    out.write_row([name, date, "Room", "", start, end, "", "{agenda.bill.room_fee}"])
  }

  out.take_text()
}

// The report at the end of a run, with a ticket for each train.
import ../rules/bump { Bump }
import ../rules/report { Report, Train }
import ../rules/shift { list_text }
import ../rules/units { distance_text, speed_text }
import ../stars { StarRow }

table headline(stars: Int) -> Str {
  3    => "Not a ripple!"
  2    => "Nearly shipshape"
  1    => "Away, with a rattle"
  else => "A bit of a tangle"
}

pub view ReportDesk(report: Report) {
  <div class="report">
    <div class="summary" role="status">
      <StarRow earned={report.stars()}/>
      <h2>
        if report.has_more_booked() { "The night is young" } else { {headline(report.stars())} }
      </h2>
      <p class="totals">
        "{report.departures()} of {report.all_trains().size} trains away, "
        "{report.bumps.size.with_noun("bump", "bumps")}, {report.gap_count().with_noun("gap", "gaps")}"
      </p>
      if report.release > report.booked {
        <p class="late">"{report.release} releases, booked for {report.booked}"</p>
      }
    </div>
    for train in report.all_trains().sorted_by(train => Int(train.order.siding))
        key train.order.siding {
      <Ticket train={train}/>
    }
    <OtherBumps bumps={report.bumps_outside_trains()}/>
  </div>
}

view Ticket(train: Train) {
  <article class="ticket" class.stays={not train.departs()}>
    <h3>
      <b class="letter">{train.order.siding.letter()}</b>
      if train.departs() {
        " Departed " <small>"after release {train.release}"</small>
      } else {
        " Can't leave"
      }
    </h3>
    if train.departs() {
      <p>{list_text(train.wagons)}</p>
    } else {
      <p>"Wants: {list_text(train.order.wagons)}"</p>
      <p>"Has: {list_text(train.wagons)}"</p>
      if train.straggler is some(number) {
        <p>"Coupled to wagon {number}, outside the siding"</p>
      }
    }
    <Bumps bumps={train.bumps}/>
    for gap in train.gaps key gap.place {
      <p class="gap">"Gap: wagon {gap.number}, {distance_text(gap.distance)}"</p>
    }
    if train.departs() and train.bumps.is_empty() and train.gaps.is_empty() {
      <p class="clean">"No bumps, no gaps"</p>
    }
  </article>
}

view OtherBumps(bumps: [Bump]) {
  if not bumps.is_empty() {
    <article class="ticket stays"><h3>"Elsewhere"</h3><Bumps bumps={bumps}/></article>
  }
}

view Bumps(bumps: [Bump]) {
  for index, bump in bumps key index {
    <p class="bump">
      "Bump: wagon {bump.wagon} into {bump.struck.text()}, {speed_text(bump.closing_speed)}"
    </p>
  }
}

import server/scenarios
import ../share/geography { Pass }
import ./fixtures { february, march, march_pass }
import ./job { accept, accept_part, block, cleared, hand_in, send_back, strike_out, withdraw }
import ./main { play }
import ./periods {
  adjustments_of, close_through, closing_through, first_week_closed, lines_of, sums_of,
}
import ./setup { describe_pass }
import ./statements

with scenarios

test "a late sheet is named on its own adjustment, and on the one that it takes from" {
  play(() => {
    job = first_week_closed()
    _ = cleared(job, job.ann, march(2), 5, 7)
    expect adjustments_of(close_through(job.engineer, 14))
      == ["-2000 on 2: Sheet 4 accepted", "2000 on 4: Sheet 4 accepted"]
  })
}

test "a blockage isn't named if it only touches the sheet, or is replayed after it" {
  play(() => {
    job = first_week_closed()
    slide = block(job.engineer, march(3), 4, 4.6, cause: :slide)
    _ = (block(job.engineer, march(3), 8, 9), block(job.engineer, march(4), 4, 8))
    expect adjustments_of(close_through(job.engineer, 14)) == ["600 on 2: Slide 1 recorded"]

    strike_out(job.engineer, slide)
    third = close_through(job.engineer, 19)
    expect lines_of(third) == ["adjustment -600 on 2"]
    expect adjustments_of(third) == ["-600 on 2: Slide 1 struck out"]
  })
}

test "a sheet that was paid is taken back, even once it's withdrawn and off the road" {
  play(() => {
    job = first_week_closed()
    first = job.bo.send(Server.statements.one(1))
    send_back(job.engineer, 1)
    withdraw(job.ann, 1)
    var shorter = march_pass(20)
    shorter.start.marker = 4
    describe_pass(job.engineer, shorter)
    expect job.bo.send(Server.statements.one(1)) == first

    second = close_through(job.engineer, 14)
    expect adjustments_of(second)
      == ["-5000 on 1: Sheet 1 no longer accepted", "1000 on 2: Sheet 1 no longer accepted"]
    expect sums_of(second)[..2] == ["Yak 2000 + -5000 = -3000", "Ibex 0 + 1000 = 1000"]
    expect not job.bo.post_call(Server.statements.one(2)).contains("Check the markers")
  })
}

test "records that changed and changed back make no adjustment" {
  play(() => {
    job = first_week_closed()
    send_back(job.engineer, 1)
    accept(job.engineer, 1)
    strike_out(job.engineer, block(job.engineer, march(3), 4, 5, cause: :slide))
    expect lines_of(close_through(job.engineer, 14)) == ["work 2000 on 3"]
  })
}

test "a late Close is refused if only a why has changed, but not for a record that no why names" {
  play(() => {
    job = first_week_closed()
    _ = block(job.engineer, march(3), 4, 4.6, cause: :slide)
    press = closing_through(job.engineer, 14)
    day = each(3, 4)
    _ = block(job.engineer, march(day), 4, 4.6)
    if day == 3 {
      expect job.engineer.send(press) fails e and e.code == "changed_elsewhere"
    } else {
      expect job.engineer.send(press) == 2
    }
  })
}

test "a sheet whose part has changed is named with both stretches, on each line that either meets" {
  play(() => {
    job = first_week_closed()
    send_back(job.engineer, 1)
    accept_part(job.engineer, 1, 0, 3)
    why = "Sheet 1 accepted for km 0 to 3 instead of km 0 to 5"
    expect adjustments_of(close_through(job.engineer, 14))
      == ["-2000 on 1: {why}", "1000 on 2: {why}"]

    send_back(job.engineer, 1)
    accept_part(job.engineer, 1, 4.5, 5)
    again = "Sheet 1 accepted for km 4.5 to 5 instead of km 0 to 3"
    third = close_through(job.engineer, 15)
    expect adjustments_of(third) == ["-2500 on 1: {again}", "-500 on 2: {again}"]
    expect third.lines[0].stretch.label() == "km 4.5 to 5"
  })
}

test "a part that's accepted late or taken back isn't named for the meters that were left out" {
  play(() => {
    job = first_week_closed()
    accept_part(job.engineer, hand_in(job.bo, march(1), 3, 6), 3, 4)
    slide = block(job.engineer, march(3), 4, 4.6, cause: :slide)
    expect adjustments_of(close_through(job.engineer, 14)) == [
      "-1000 on 1: Sheet 4 accepted",
      "600 on 2: Slide 1 recorded",
      "1000 on 4: Sheet 4 accepted",
    ]

    send_back(job.engineer, 4)
    strike_out(job.engineer, slide)
    expect adjustments_of(close_through(job.engineer, 15)) == [
      "1000 on 1: Sheet 4 no longer accepted",
      "-600 on 2: Slide 1 struck out",
      "-1000 on 4: Sheet 4 no longer accepted",
    ]
  })
}

test "days that are added by moving the first day earlier count as closed" {
  play(() => {
    job = first_week_closed()
    earlier = Pass { ..march_pass(20), first_day: february(20) }
    describe_pass(job.engineer, earlier)
    _ = cleared(job, job.bo, february(25), 15, 16)
    expect lines_of(close_through(job.engineer, 14)) == ["work 2000 on 3", "adjustment 1000 on 4"]
    expect job.bo.send(Server.statements.one(1)).heading.from == march(1)
  })
}

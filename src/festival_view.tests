import server/scenarios { kill }
import ./friends { Friends, gather, seen_by, withdrawal }
import ./main { play }
import ./festivals { Withdrawal }
import ./rigged { play_rigged }
import ./seats
import ./town_view { TownView }
import ./users { joined }

with scenarios

fn shown(friends: Friends) -> FestivalView {
  friends.shown().festivals.last() else panic("no festival has started")
}

// Each line's place, name and points, such as "1 Bo 2+2+2".
fn table_of(festival: FestivalView) -> List<Text> {
  festival.lines.map(line => {
    place = if line.place is some(number) { "{number}" } else { "Withdrew" }
    "{place} {line.tally.player.name} {line.tally.points.map(it => "{it}").join("+")}".trim()
  })
}

fn champion_names(festival: FestivalView) -> List<Text> { festival.champions.map(it => it.name) }

// Each player's name, parades, points and titles.
fn standings_of(friends: Friends) -> List<Text> {
  friends.shown().standings.map(it => "{it.player.name} {it.parades} {it.points} {it.titles}")
}

test "a festival counts just its own parades, and its result outlasts a leaver and a restart" {
  play_rigged("300 213 102 223", () => {
    friends = gather()
    friends.play_until(1)
    friends.steer("eeee")
    friends.play_festival(1)
    expect friends.orders()[1..] == ["Bo Cy Ann", "Cy Ann Bo", "Ann Bo Cy"]
    result = shown(friends)
    expect table_of(result) == ["1 Bo 2+2+2", "2 Cy 1+1+3", "3 Ann 3+0+2"]
    expect result.lines.map(line => (line.tally.total, line.tally.wins)) == [(6, 1), (5, 1), (5, 1)]
    expect result.stage is :finished and champion_names(result) == ["Bo"]
    expect standings_of(friends) == ["Ann 4 8 0", "Bo 4 6 1", "Cy 4 5 0"]

    friends.person("Cy").send(Server.seats.leave(friends.code))
    kill()
    scenarios.start([])
    expect shown(friends) == result
    friends.play_festival(1)
    expect friends.shown().festivals[0] == result
  })
}

test "each champion gains a title, however close it was" {
  (rounds, deals, champions, tie_break) = each(
    (2, "21 12 02 11", "Ann", some(TieBreak.wins)),
    (1, "21 21", "Bo", some(TieBreak.parade(2))),
    (1, "22 11", "Ann Bo", none),
    (1, "00 00", "", none),
  )

  play_rigged(deals, () => {
    friends = gather("Ann Bo")
    friends.play_festival(rounds)
    result = shown(friends)
    expect champion_names(result).join(" ") == champions and result.tie_break == tie_break
    for standing in seen_by(friends.person("Bo"), friends.code).standings {
      expect standing.titles == if champions.contains(standing.player.name) { 1 } else { 0 }
    }
  })
}

test "a withdrawal can finish a festival at once, and its leader isn't then champion" {
  play_rigged("123 131", () => {
    friends = gather()
    friends.start_festival(1)
    friends.steer("eeee")
    friends.start_next()
    friends.steer("eeee")
    expect shown(friends).stage is :resting(next) and next.name == "Cy"
    expect shown(friends).champions.is_empty()
    friends.person("Cy").send(Server.seats.leave(friends.code, agreed: withdrawal))
    result = shown(friends)
    expect table_of(result) == ["1 Bo 2+1", "2 Ann 1+1", "Withdrew Cy 3+3"]
    expect result.stage is :finished and champion_names(result) == ["Bo"]
  })
}

test "a festival that's called off has no champion, and its points stay in the standings" {
  play_rigged("31", () => {
    (friends, is_bo_removed) = (gather("Ann Bo"), each(true, false))
    Friends { people: [ann, ..], code } = friends else never
    friends.start_festival(1)
    friends.steer("eee")
    expect table_of(shown(friends)) == ["1 Ann", "1 Bo"] and shown(friends).stage is :marching
    friends.steer("e")
    if is_bo_removed {
      agreed = Withdrawal { ..withdrawal, calls_it_off: true }
      ann.send(Server.seats.remove(code, seen_by(ann, code).players[1].id, agreed: agreed))
      friends.person("Bo").send(Server.seats.join(code))
    } else {
      ann.send(Server.festivals.call_off(code, 1))
    }

    expect shown(friends).stage is :called_off and shown(friends).champions.is_empty()
    expect table_of(shown(friends))
      == ["1 Ann 3", if is_bo_removed { "Withdrew Bo 1" } else { "2 Bo 1" }]
    expect standings_of(friends) == ["Ann 1 3 0", "Bo 1 1 0"]
    friends.start_festival(1)
    expect table_of(shown(friends)) == ["1 Bo", "1 Ann"]
  })
}

test "someone with no seat is sent the same from a festival's start until it's over" {
  play(() => {
    (friends, di) = (gather("Ann Bo"), joined("Di"))
    before = seen_by(di, friends.code)
    during = TownView { ..before, festival_notice: FestivalNotice { leaves_a_parade: true } }
    expect before.festival_notice is none
    friends.start_festival(each(1, 2))
    loop {
      expect seen_by(di, friends.code) == during
      friends.steer("eeee")
      if shown(friends).stage is :finished { break }
      expect seen_by(di, friends.code) == during
      if shown(friends).started == 3 {
        friends.person("Ann").send(Server.festivals.call_off(friends.code, 1))
        break
      }

      friends.start_next()
    }

    expect seen_by(di, friends.code) == before
  })
}

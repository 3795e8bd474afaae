// One town. Its address is also its invitation.
import icons { Icon }
import tab
import widgets/tabs
import ../../share/route { Route }
import ../../src/account
import ../../src/parade_view { ParadeView }
import ../../src/state { UserName }
import ../../src/town_view { TownView }
import ../../src/towns
import ./festival_banner { FestivalBanner }
import ./festival_scores { FestivalTable }
import ./finale { Finale }
import ./idle_warning { IdleWarning }
import ./invitation { Invitation }
import ./layout { Shell }
import ./link_card { LinkCard }
import ./marching { Marching }
import ./scores { Scores }
import ./seat_list { SeatList }
import ./sitting_out { SitOut }
import ./start_controls { StartControls }
import ./town_facts { festival_of }
import ./town_map { TownMap }
import ./turn_bar { is_your_turn, steer_by_key }

table Section | label: Str {
  parade      | "Parade"
  scores      | "Scores"
  players     | "Players"
}

view TownScreen(code: Text, edit section: Section = :parade) at "/towns/{code}" in Shell {
  live town = await Server.towns.show(code)
  live my_name = await Server.account.my_name()
  live parade = @town.parades.last()
  live has_turn = @parade is some(parade) and is_your_turn(parade)

  // A hidden tab stops following changes, but its title should still announce the player's turn.
  task refresh_while_hidden {
    run while not tab.visible

    loop {
      await sleep(10s)
      Server.refresh()
    }
  }

  <div class="stack" on.keydown={steer_by_key(event)}>
    <title>
      if @has_turn { "Your turn · {@town.name}" } else { {@town.name} }
    </title>
    <header class="row town-heading">
      <Heading town={@town}/>
      if @town.is_locked {
        <span class="badge lock"><Icon name={icons.lock}/>"Seats locked"</span>
      }
      if @parade is not none {
        <tabs.Tabs
          id="sections"
          aria-label="Sections"
          items={Section.all}
          selected={@section}
          on.select={@section = value}
        >
          view label(item) {
            {item.label}
            if item is :parade and @section != item and @has_turn {
              <span class="badge primary">"Your turn"</span>
            }
          }
        </tabs.Tabs>
      }
    </header>
    if @town.role is not :outsider { <IdleWarning town={@town}/> }
    if @parade is some(parade) {
      if festival_of(@town, parade.number) is some(festival) {
        <FestivalBanner festival={festival}/>
      }
      <tabs.Panel id="sections">
        <SectionBody section={@section} town={@town} parade={parade}/>
      </tabs.Panel>
    } else {
      <Gathering town={@town} my_name={@my_name}/>
    }
  </div>
}

view Heading(town: TownView) {
  <hgroup>
    <h1>{town.name}</h1>
    <p>"{town.grid.label} · hosted by {town.host.name} · {town.pace.turn_time_text} per turn"</p>
  </hgroup>
}

view SectionBody(section: Section, town: TownView, parade: ParadeView) {
  match section {
    :parade if parade.route.has_ended() => <div class="stack">
      <Finale parade={parade} key={parade.number}>
        <StartControls town={town}/><SitOut town={town}/>
      </Finale>
      if festival_of(town, parade.number) is some(festival) {
        <h2>"The festival's table"</h2>
        <FestivalTable festival={festival}/>
      }
    </div>
    :parade => <Marching town={town} parade={parade}/>
    :scores => <Scores town={town}/>
    :players => <div class="with-sidebar">
      <SeatList town={town}/>
      <aside class="stack">
        <SitOut town={town}/><LinkCard code={town.code} is_locked={town.is_locked}/>
      </aside>
    </div>
  }
}

view Gathering(town: TownView, my_name: UserName) {
  <div class="with-sidebar">
    <TownMap route={Route(town.grid)}/>
    <aside class="stack first-on-phone">
      if town.role is :outsider {
        <Invitation town={town} my_name={my_name}/>
      } else {
        <LinkCard code={town.code} is_locked={town.is_locked}/>
        <StartControls town={town}/>
        <SitOut town={town}/>
      }
      <SeatList town={town}/>
    </aside>
  </div>
}

// One town. Its address is also its invitation.
import ../../share/route { Route }
import ../../src/towns
import ./layout { Shell }
import ./lobby { Invitation, JoinCard, SeatList, StartButton }
import ./town_map { TownMap }

view TownScreen(code: Text) at "/towns/{code}" in Shell {
  live town = await Server.towns.show(code)

  <title>{@town.name}</title>
  <header>
    <hgroup>
      <h1>{@town.name}</h1>
      <p>
        "{@town.grid.label} · hosted by {@town.host.name} · {@town.pace.turn_time_text} per turn"
      </p>
    </hgroup>
  </header>
  <div class="with-sidebar">
    <TownMap route={Route(@town.grid)}/>
    <aside class="stack first-on-phone">
      if @town.role is :outsider {
        <JoinCard town={@town}/>
      } else {
        <Invitation code={code}/>
        <StartButton town={@town}/>
      }
      <SeatList town={@town}/>
    </aside>
  </div>
}

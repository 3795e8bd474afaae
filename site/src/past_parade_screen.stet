// A look back at a parade that has ended.
import icons { Icon }
import ../../src/towns
import ./festival_scores { FestivalTable }
import ./finale { Finale }
import ./layout { Shell }
import ./town_facts { festival_of }

view PastParadeScreen(code: Text, number: Int) at "/towns/{code}/parades/{number}" in Shell {
  live town = await Server.towns.show(code)
  live parade = @town.parades.first_where(it => it.number == number and it.route.has_ended())

  <title>"{@town.name}, parade {number}"</title>
  <header>
    <h1>"{@town.name}, parade {number}"</h1>
    <a class="button" href="/towns/{code}"><Icon name={icons.arrow_left}/>"Back to town"</a>
  </header>
  if @parade is some(parade) {
    <Finale parade={parade} key={number}></Finale>
    if festival_of(@town, number) is some(festival) {
      <h2>"This was a festival's parade #{number - festival.first_parade + 1}"</h2>
      <FestivalTable festival={festival}/>
    }
  } else {
    <p class="empty">"Only this town's players can look back at a parade, once it has ended."</p>
  }
}

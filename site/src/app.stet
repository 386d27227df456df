// A directory of things to do with your child, ranked by the sessions that a fly-in roster leaves.
import icons { Icon }
import widgets/tooltips
import ./catalogue/catalogue
import ./state/opened
import ./views/details { Details }
import ./views/directory { Directory }
import ./views/family_form { FamilyForm }
import ./views/overview { Overview }

view Page() {
  <div class="page">
    <header class="masthead">
      <Icon name={icons.plane_landing}/>
      <h1>"Activities Around the Roster"</h1>
      <p>"What's on in {catalogue.town}, counted by the sessions you'd be home for."</p>
    </header>
    <main>
      <Overview/>
      <aside aria-label="Your family"><FamilyForm/></aside>
      <div><Directory/></div>
    </main>
    if opened.current is some(it) { <Details activity={it.activity} start={it.start}/> }
    <tooltips.Tooltips/>
  </div>
}

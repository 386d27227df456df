// A directory of things to do with your child, ranked by the sessions that a fly-in roster leaves.
import icons { Icon }
import widgets/tabs
import widgets/toasts
import widgets/tooltips
import ./catalogue/catalogue
import ./state/navigation { Tab }
import ./state/opened
import ./state/planning
import ./views/details { Details }
import ./views/directory { Directory }
import ./views/family_form { FamilyForm }
import ./views/our_plan { OurPlan }
import ./views/overview { Overview }
import ./views/roster_calendar { RosterCalendar }
import ./views/stints { StraySwaps }

view Page() {
  <div class="page">
    <header class="masthead">
      <Icon name={icons.plane_landing}/>
      <h1>"Activities Around the Roster"</h1>
      <p>"What's on in {catalogue.town}, counted by the sessions you'd be home for."</p>
    </header>
    <main>
      <Overview/>
      <aside aria-label="Your family"><FamilyForm/></aside>
      <Sections/>
    </main>
    <footer>
      "{catalogue.town}, its school terms and its activities are made up. What you enter stays in this browser."
    </footer>
    if opened.current is some(it) { <Details activity={it.activity} start={it.start}/> }
    <toasts.ToastList/>
    <tooltips.Tooltips/>
  </div>
}

view Sections() {
  <div class="sections">
    <StraySwaps/>
    <tabs.Tabs
      id="sections"
      aria-label="Sections"
      items={Tab.all}
      selected={navigation.tab}
      on.select={navigation.show(value)}
    >
      view label(tab) {
        {tab.label}
        if tab == :plan and not planning.bookings.is_empty() {
          <span class="badge primary" aria-hidden="true">"{planning.bookings.size}"</span>
        }
      }
    </tabs.Tabs>
    <tabs.Panel id="sections">
      match navigation.tab {
        :activities => <Directory/>
        :calendar => <RosterCalendar/>
        :plan => <OurPlan/>
      }
    </tabs.Panel>
  </div>
}

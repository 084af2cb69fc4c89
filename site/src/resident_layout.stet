// The heading and the tabs that go around the staff's screens about one resident.
import avatar { Avatar }
import router
import widgets/tabs
import ../../src/residents
import ../../src/state { Profile }
import ./layout { Shell }
import ./printing { StaffOnly }
import ./unsaved

table Tab | label: Str {
  sheet   | "Sheet"
  ask     | "Ask"
  family  | "Family"
  details | "Details"
}

fn subtitle(profile: Profile) -> Text {
  var parts = List<Text>()
  if not profile.known_as.is_blank() { parts.push("Likes to be called {profile.known_as}") }
  if not profile.room.is_blank() { parts.push("Room {profile.room}") }
  parts.join(" · ")
}

pub view ResidentLayout(id: Text, children: view()) at "/residents/{id}" in Shell {
  live resident = await Server.residents.one(id)
  live tab = Tab.from_name(router.segments().get(2) else "") else :sheet

  <title>{@resident.profile.name}</title>
  if @tab is :sheet { <StaffOnly/> }
  <header class="resident">
    <Avatar name={@resident.profile.name}/>
    <hgroup>
      <h1>{@resident.profile.name}</h1>
      <p>{subtitle(@resident.profile)}</p>
    </hgroup>
  </header>
  if @resident.has_left {
    <p class="alert">"{@resident.short_name} has left the home. These records are kept to read."</p>
  }
  <tabs.Tabs
    id="resident"
    aria-label="About this resident"
    items={Tab.all}
    selected={@tab}
    on.select={
      if value != @tab and await unsaved.may_leave() {
        router.push(
          if value is :sheet { "/residents/{id}" } else { "/residents/{id}/{value.name}" }
        )
      }
    }
  >
    view label(item) { {item.label} }
  </tabs.Tabs>
  <tabs.Panel id="resident" class="stack roomy">children()</tabs.Panel>
}

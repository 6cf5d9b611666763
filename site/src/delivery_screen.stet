// One delivery, as staff see it.
import ../../src/deliveries
import ./layout { Shell }
import ./return_section { ReturnSection }
import ./timeline_views { NightTrack, Steps }

view DeliveryScreen(id: Text) at "/deliveries/{id}" in Shell {
  live found = await Server.deliveries.one(id)
  live today = await Server.deliveries.today()
  live delivery = @found.shown.delivery

  <title>{@delivery.name}</title>
  <header>
    <hgroup>
      <h1>{@delivery.name}</h1>
      <p>"{@delivery.email} · Order {@delivery.order}"</p>
    </hgroup>
  </header>
  <div class="stack">
    <NightTrack course={@found.course}/>
    <Steps steps={@found.course.steps}/>
  </div>
  <div class="columns">
    <ReturnSection shown={@found.shown} may_take_back={@found.may_take_back_return} today={@today}/>
  </div>
}

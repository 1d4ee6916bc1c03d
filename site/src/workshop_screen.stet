// A workshop's own screen.
import ../../src/workshops
import ./layout { Shell }
import ./people { People }

view WorkshopScreen(id: Text) at "/workshops/{id}" in Shell {
  live workshop = await Server.workshops.details(id)

  <title>{@workshop.name}</title>
  <h1>{@workshop.name}</h1>
  <People workshop={@workshop}/>
}

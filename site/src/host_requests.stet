// Who is asking to host, and how long the host has left to answer.
import ../../src/hosting
import ../../src/workshops { Details, HostRequest }
import ./people

// The requests in each workshop that you host, and in the one with this id.
pub view HostRequests(open_id: Str? = none) {
  live asked = Server.workshops.with_host_requests()
  live shown = (@asked?.workshops else []).filter(it => it.you_are_host or it.id == open_id)

  if not @shown.is_empty() {
    <div class="host-requests" class.yours={@shown.any(it => it.you_are_host)} tabindex="-1">
      for workshop in @shown key workshop.id { <WorkshopRequests workshop={workshop}/> }
    </div>
  }
}

view WorkshopRequests(workshop: Details) {
  <div
    class="alert warning"
    role="group"
    aria-label="Requests to host {workshop.name}"
    tabindex="-1"
  >
    <ul>
      for request in workshop.host_requests key request.asker.id {
        <RequestRow workshop={workshop} request={request}/>
      }
    </ul>
    if workshop.you_are_host {
      <button class="primary small" on.click={await Server.hosting.stay(workshop.id)}>
        "I'm here"
      </button>
    }
  </div>
}

view RequestRow(workshop: Details, request: HostRequest) {
  var time_left: Duration = request.time_left
  live asker = request.asker

  task count_down {
    restart on request

    deadline = Clock.now() + request.time_left
    @time_left = request.time_left
    while @time_left > 0s {
      await sleep(min(@time_left, 250ms))
      @time_left = deadline - Clock.now()
    }
  }

  <li class="row">
    <p class="who">
      <strong role="alert">
        if @asker.is_you { "You're" } else { "{@asker.name} is" }
        " asking to host " <bdi>{workshop.name}</bdi> "."
      </strong>
      " "
      <span role="timer">
        if @time_left > 0s {
          if workshop.you_are_host { "You have " } else { "{people.host(workshop).name} has " }
          <time>{minutes_and_seconds(@time_left)}</time>
          " left to answer."
        } else if @asker.is_you {
          "You can take over now."
        } else {
          "They can take over now."
        }
      </span>
    </p>
    if workshop.you_are_host {
      <button
        class="small"
        aria-label="Let {@asker.name} host"
        on.click={await Server.hosting.let_host(workshop.id, request.asker.id)}
      >
        "Let them host"
      </button>
    } else if @asker.is_you {
      <button
        class="primary small"
        disabled={@time_left > 0s}
        on.click={await Server.hosting.take_over(workshop.id)}
      >
        "Take over"
      </button>
      <button class="small" on.click={await Server.hosting.withdraw(workshop.id)}>
        "Withdraw"
      </button>
    }
  </li>
}

fn minutes_and_seconds(time: Duration) -> Text {
  seconds = time.ms().ceil_div(1000)
  "{seconds / 60}:{(seconds % 60).zero_pad(2)}"
}

expect minutes_and_seconds(2m) == "2:00" and minutes_and_seconds(1ms) == "0:01"

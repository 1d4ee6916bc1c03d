// A workshop's members, and the invitation that brings more.
import avatar { Avatar }
import browser
import icons { Icon }
import router
import widgets/dialog
import widgets/toasts
import ../../share/limits { max_members }
import ../../src/hosting
import ../../src/workshops { Details, Member }

pub fn host(workshop: Details) -> Member {
  workshop.members.first_where(member => member.is_host) else panic("a workshop has a host")
}

pub view People(workshop: Details) {
  <section class="card stack people" aria-label="People">
    <h2>"In the workshop"</h2>
    <ul class="list" tabindex="-1">
      for member in workshop.members { <MemberRow workshop={workshop} member={member}/> }
    </ul>
    if not workshop.you_are_host { <AskToHost workshop={workshop}/> }
    if workshop.members.size < max_members { <Invitation workshop={workshop}/> }
  </section>
}

view MemberRow(workshop: Details, member: Member) {
  <li>
    <MemberAvatar name={member.name}/>
    <div class="who">
      {member.name}
      if member.is_host { " " <span class="badge">"Host"</span> }
    </div>
    if member.is_you {
      <button class="ghost small" on.click={await leave(workshop)}>"Leave"</button>
    } else if workshop.you_are_host {
      <button
        class="ghost small"
        aria-label="Remove {member.name}"
        on.click={await remove(workshop.id, member)}
      >
        "Remove"
      </button>
    }
  </li>
}

// The initials of "Sam (2)" would otherwise be "S(".
pub view MemberAvatar(name: Str) {
  <Avatar name={name.replace(" (", " ")} aria-hidden="true"/>
}

fn leave(workshop: Details) {
  detail = "You'll need an invitation to come back. If you're the last, the workshop and its rugs are deleted."
  question = "Leave {workshop.name}?"
  if await dialog.confirm(question, detail: detail, accept: "Leave it", is_destructive: true) {
    await Server.workshops.leave(workshop.id)
    router.replace("/")
  }
}

fn remove(workshop_id: Str, member: Member) {
  detail = "The invitation will change, so that they can't come back with the old one."
  question = "Remove {member.name}?"
  if await dialog.confirm(question, detail: detail, accept: "Remove them", is_destructive: true) {
    await Server.workshops.remove(workshop_id, member.id)
  }
}

view AskToHost(workshop: Details) {
  <div class="row ask-to-host" tabindex="-1">
    if workshop.host_requests.any(request => request.asker.is_you) {
      <small class="muted">"You've asked to host."</small>
    } else {
      <small class="muted">"Has the host gone quiet?"</small>
      <button class="small end" on.click={await Server.hosting.ask(workshop.id)}>
        "Ask to host"
      </button>
    }
  </div>
}

view Invitation(workshop: Details) {
  live places = max_members - workshop.members.size

  <div class="invite">
    <p class="muted">"There's room for {@places.with_noun("more friend", "more friends")}."</p>
    <code>{workshop.code}</code>
    <button on.click={await copy_link(workshop.code)}>
      <Icon name={icons.link}/>"Copy the link"
    </button>
    if workshop.you_are_host {
      <button class="ghost small" on.click={await change_invitation(workshop.id)}>
        "Change the invitation"
      </button>
    }
  </div>
}

fn change_invitation(workshop_id: Str) {
  await Server.workshops.change_invitation(workshop_id)
  toasts.show("The old link and code no longer work.", kind: :success)
}

fn copy_link(code: Str) {
  if await Clipboard.write("{window.location.origin}/join/{code}") {
    toasts.show("The link is copied. Send it to your friends.", kind: :success)
  } else {
    toasts.show("This browser wouldn't copy it. Tell your friends the code instead.", kind: :error)
  }
}

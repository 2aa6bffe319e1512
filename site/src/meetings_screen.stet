// The first screen, which lists the meetings that the user may see.
import icons { Icon }
import ../../src/account
import ../../src/meetings { ListedMeeting }
import ../../src/proxies
import ../../src/standing { ToDo }
import ./layout { Shell }
import ./stage { ClosingTime, StageBadge }

view MeetingsScreen() at "/" in Shell {
  live listed = await Server.meetings.list()
  live is_secretary = await Server.account.is_secretary()
  live open = @listed.filter(it => it.stage is :open).sorted_by(it => it.details.closes_at)

  <title>"Meetings"</title>
  <header>
    <h1>"Meetings"</h1>
    if @is_secretary {
      <a class="button primary" href="/new-meeting"><Icon name={icons.plus}/>"New meeting"</a>
    }
  </header>
  if @listed.is_empty() {
    <div class="empty">
      <Icon name={icons.vote}/>
      <h2>"No meetings yet"</h2>
      if @is_secretary {
        <p>"Start one, enter its resolutions and its register, and then open the voting."</p>
      } else {
        <p>"A meeting appears here when its voting opens, if you're on its register."</p>
      }
    </div>
  }
  <Group heading="Open for voting" listed={@open}/>
  <Group heading="In preparation" listed={@listed.filter(it => it.stage is :draft)}/>
  <Group heading="Past meetings" listed={@listed.filter(it => it.stage is :closed(_))}/>
}

view Group(heading: Str, listed: [ListedMeeting]) {
  if not listed.is_empty() {
    <div class="stack group">
      <h2>{heading}</h2>
      for meeting in listed { <MeetingCard meeting={meeting}/> }
    </div>
  }
}

view MeetingCard(meeting: ListedMeeting) {
  <div class="card meeting">
    <div>
      <h3><a href="/meetings/{meeting.id}">{meeting.details.title}</a></h3>
      <p class="muted">
        <ClosingTime stage={meeting.stage} closes_at={meeting.details.closes_at}/>
        " · {meeting.resolution_count.with_noun("resolution", "resolutions")}"
        " · {meeting.holder_count.with_noun("holder", "holders")}"
      </p>
    </div>
    match meeting.standing {
      :no_ballot => <StageBadge stage={meeting.stage}/>
      :voting(to_do) => <Reminders meeting_id={meeting.id} to_do={to_do}/>
      :no_quorum => <span class="badge">"No quorum"</span>
      :decided(passed) => <span class="badge primary">
        "{passed} of {meeting.resolution_count} passed"
      </span>
    }
    <Icon name={icons.chevron_right} class="muted wide-only"/>
  </div>
}

view Reminders(meeting_id: Text, to_do: ToDo) {
  live hindrance = Server.proxies.hindrance(meeting_id)

  if to_do.own == 0 {
    <span class="badge success">"Your ballot is complete"</span>
  } else if to_do.has_proxy and @hindrance is not some(some(_)) {
    <span class="badge">"{to_do.own} left to your proxy"</span>
  } else {
    <span class="badge warning">"{to_do.own} waiting for your vote"</span>
  }
  if to_do.carried > 0 {
    <span class="badge warning">"{to_do.carried} to decide as proxy"</span>
  }
}

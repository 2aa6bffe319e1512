// The first screen, which lists the meetings that the user may see.
import icons { Icon }
import ../../src/meetings
import ./layout { Shell }

view MeetingsScreen() at "/" in Shell {
  live listed = await Server.meetings.list()

  <title>"Meetings"</title>
  <h1>"Meetings"</h1>
  if @listed.is_empty() {
    <div class="empty"><Icon name={icons.vote}/><h2>"No meetings yet"</h2></div>
  }
  <ul class="list">
    for meeting in @listed { <li>{meeting.details.title}</li> }
  </ul>
}

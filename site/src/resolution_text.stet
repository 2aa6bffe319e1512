// A resolution as it's shown on every screen.
import ../../src/meeting { Motion, Resolution }

// `children` goes beside the title, for a badge or some buttons.
pub view ResolutionText(number: Int, motion: Motion, children: view()) {
  <div class="resolution">
    <div class="title">
      <hgroup>
        <p class="ordinal">"Resolution {number}"</p>
        <h3>{motion.title}</h3>
      </hgroup>
      <div class="row">children()</div>
    </div>
    if not motion.wording.is_blank() { <p class="wording">{motion.wording}</p> }
    <small class="muted majority">"Needs {motion.majority.words()}."</small>
  </div>
}

pub view Agenda(resolutions: [Resolution]) {
  for i, resolution in resolutions {
    <article class="card"><ResolutionText number={i + 1} motion={resolution.motion}/></article>
  }
}

// The situations that people have shared under one wording or missing service.
import ../../src/shared_situations { SharedSituation }

pub view SituationList(situations: [SharedSituation]) {
  if not situations.is_empty() {
    <ul class="situations" aria-label="What people came about">
      for situation in situations {
        <li><q>{situation.words}</q> <small class="muted">" Needed {situation.needed}"</small></li>
      }
    </ul>
  }
}

// The rugs that a workshop has made.
import widgets/relative_time { RelativeTime }
import ../../src/rugs { Gallery }
import ./rug_picture { RugPicture }

pub view RugGallery(workshop_id: Str, gallery: Gallery, is_first_page: Bool) {
  <section class="gallery">
    <header>
      <h2>"Your rugs"</h2>
      <p class="muted">"{gallery.total.with_noun("rug", "rugs")} so far"</p>
    </header>
    if gallery.total == 0 {
      <p class="empty">"Each round that you finish will hang here, slips and all."</p>
    }
    <ul class="tiles">
      for rug in gallery.rugs {
        <li>
          <a class="card tile" href="/workshops/{workshop_id}/rugs/{rug.round_number}">
            <RugPicture rows={rug.rows} width={rug.width}/>
            <div class="row">
              <strong>"{rug.score} of {rug.out_of}"</strong>
              if rug.score == rug.out_of { <span class="badge success">"Perfect"</span> }
            </div>
            <small class="muted">
              "Round {rug.round_number} · {rug.size.title} · "
              <RelativeTime at={rug.finished_at} is_past={true}/>
            </small>
          </a>
        </li>
      }
    </ul>
    <div class="row">
      if not is_first_page { <a href="/workshops/{workshop_id}">"Newest rugs"</a> }
      if gallery.next is some(next) {
        <a class="end" href="/workshops/{workshop_id}?before={next}">"Older rugs"</a>
      }
    </div>
  </section>
}

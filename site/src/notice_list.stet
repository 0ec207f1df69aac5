// What the dispatcher has done to the user's entries. It's above every screen.
import ../../src/dispatch_notices { Notice }

pub view NoticeList(notices: [Notice]) {
  <div class="notice-list" role="status">
    for notice in notices key (notice.date, notice.site_id) {
      <div class="alert warning">
        <p>
          match notice.reason {
            :released => "The dispatcher released you from {notice.site_name}."
            :canceled => "The dispatcher canceled the visit to {notice.site_name}."
          }
        </p>
        <button
          class="small"
          aria-label="Dismiss the notice about {notice.site_name}"
          on.click={await Server.dispatch_notices.dismiss(notice.date, notice.site_id)}
        >
          "Dismiss"
        </button>
      </div>
    }
  </div>
}

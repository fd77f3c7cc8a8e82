// What came with a received story, and whether its clips are still the sender's.
import icons { Icon }
import ../picture/wording { counted }
import ../rules/parcel { Parcel }
import ../state/editing
import ../state/work

pub const changed_notice = "Changed since it was sent"

pub view Received(parcel: Parcel) {
  <section class="received" aria-label="About this story">
    <div class="about">
      if not parcel.note.is_empty() { <p class="note">{parcel.note}</p> }
      <p class="hidden-columns muted">{hidden_columns(parcel)}</p>
    </div>
    <div class="standing" role="status">
      if work.has_changed_since_sent {
        <strong class="warning">{changed_notice}</strong>
        <button class="small" on.click={editing.restore_sent()}>
          <Icon name={icons.rotate_ccw}/>"Back to what was sent"
        </button>
      } else {
        <span class="muted">"These are the sender's clips."</span>
      }
    </div>
  </section>
}

fn hidden_columns(parcel: Parcel) -> Text {
  disguised: Text = match parcel.disguised {
    [] => "No column is disguised."
    [only] => "The column {only} is disguised."
    else => "The columns {parcel.disguised.join(", ")} are disguised."
  }

  "{disguised} {counted(parcel.left_out, "column")} {if parcel.left_out == 1 { "was" } else { "were" }} left out."
}

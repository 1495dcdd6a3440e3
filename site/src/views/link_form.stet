// The forms that add or edit a link.
import ../garden
import ../rules/link_draft { LinkDraft }
import ../rules/network { Link, Pair }
import ../rules/sensor { Id, house }
import ./dialogs { FormDialog }
import ./form_fields { LinkFields, PlaceOptions }

pub view NewLinkForm(sensor: Id) {
  var one = sensor
  var other = unlinked_place(sensor)
  live known = garden.network.link(@one, @other)

  <LinkDialog title="New link" start={none} on.save={save_link(@one, @other, value)}>
    <div class="fields">
      <label>
        "Between"
        <select value={edit @one}><PlaceOptions ids={garden.network.places()}/></select>
      </label>
      <label>
        "And"
        <select value={edit @other}><PlaceOptions ids={garden.network.places()}/></select>
      </label>
    </div>
    if [@one, @other].any(id => not garden.network.places().has(id)) {
      <p class="alert danger" role="alert">
        "That sensor was removed in another tab. Choose again."
      </p>
    } else if @one == @other {
      <p class="alert danger" role="alert">"Choose two different places."</p>
    } else if @known is some(link) {
      <p class="alert warning" role="alert">"Saving will replace their {link.quality}% link."</p>
    }
  </LinkDialog>
}

fn unlinked_place(sensor: Id) -> Id {
  garden.network.places()
      .first_where(it => it != sensor and garden.network.link(sensor, it) is none)
    else house
}

pub view EditLinkForm(pair: Pair) {
  fn forget() {
    if garden.change(it => it.forget_link(pair)) { dialogs.close() }
  }

  <LinkDialog
    title={pair_name(pair)}
    start={garden.network.links.get(pair)}
    on.save={save_link(pair.low, pair.high, value)}
  >
    view other_buttons() {
      <button type="button" class="ghost danger" on.click={forget()}>"Remove"</button>
    }
  </LinkDialog>
}

// The link and the move are saved together, or not at all.
pub view MoveForm(sensor: Id, relay: Id, before: Id?) {
  fn save(draft: LinkDraft) {
    if garden.try_change(
      it => draft.save(edit it, sensor, relay) and it.move(sensor, relay, before)
    ) {
      dialogs.close()
    }
  }

  title = "Move {garden.network.name(sensor)} under {garden.network.name(relay)}"

  <LinkDialog title={title} start={garden.network.link(sensor, relay)} on.save={save(value)}>
    <p>
      "You haven't marked a link between these two as working. How well do they hear each other?"
    </p>
    if garden.network.branch(sensor).has(relay) {
      <p class="alert danger" role="alert">
        "After a change in another tab, this would make a loop."
      </p>
    }
  </LinkDialog>
}

pub fn pair_name(pair: Pair) -> Text {
  "{garden.network.name(pair.low)} – {garden.network.name(pair.high)}"
}

fn save_link(one: Id, other: Id, draft: LinkDraft) {
  if garden.try_change(it => draft.save(edit it, one, other)) { dialogs.close() }
}

view LinkDialog(
  title: Str,
  start: Link?,
  children: view(),
  other_buttons: view(),
  on.save: LinkDraft,
) {
  var draft = LinkDraft(start)

  <FormDialog title={title} other_buttons={other_buttons} on.save={on.save(@draft)}>
    children()
    <LinkFields draft={edit @draft}/>
  </FormDialog>
}

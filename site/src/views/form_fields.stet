// The fields that a sensor's form and a link's have in common.
import ../garden
import ../rules/link_draft { LinkDraft }
import ../rules/sensor { Id }

pub view PlaceOptions(ids: [Id]) {
  for id in ids { <option value="{id}">{garden.network.name(id)}</option> }
}

pub view LinkFields(edit draft: LinkDraft) {
  <div class="fields">
    <label>
      "Link quality (%)" <input required inputmode="numeric" value={edit @draft.quality}/>
    </label>
    <label>
      <input type="checkbox" role="switch" checked={edit @draft.is_working}/>"This link works"
    </label>
    <p class="hint">
      "Quality is the share of tries that get through. At 50%, a message takes two."
    </p>
  </div>
}

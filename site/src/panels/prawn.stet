// Choosing where to hide a prawn tonight.
import widgets/menus
import ../art/hardware { PrawnBadge }
import ../keeper
import ../rules/ship { mischief_places, way_in }
import ../seen
import ../words { capitalized, room_name }
import ./route { Needs }

pub view PrawnPicker() {
  live places = mischief_places.filter(place => seen.voyage.can_hide_prawn(place))
  live chosen = seen.voyage.hiding_place

  <div class="prawn-picker">
    <PrawnBadge/>
    if @places.is_empty() {
      <p>"Every place has been raided, so there’s nowhere to hide a prawn."</p>
    } else {
      <strong aria-hidden="true">"Hide a prawn"</strong>
      <menus.Select aria-label="Hide a prawn" popup_class="hiding-places dark">
        view label() { {capitalized(@chosen?.label else "not tonight")} }
        <menus.Option selected={@chosen is none} on.click={keeper.give(:hide_prawn(none))}>
          "Not tonight"
        </menus.Option>
        for place in @places {
          <menus.Option selected={@chosen == place} on.click={keeper.give(:hide_prawn(place))}>
            <span class="place">
              <b>{capitalized(place.label)}</b>
              <small>"{capitalized(room_name(place))}, beyond the {way_in(place).label}"</small>
            </span>
            <Needs place={place}/>
          </menus.Option>
        }
      </menus.Select>
    }
  </div>
}

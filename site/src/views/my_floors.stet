// The player's own floors, as tiles.
import icons { Icon }
import widgets/dialog
import ../bench
import ../checks
import ../floors
import ../overlay
import ../rules/shelf { SavedFloor }
import ../saved
import ./share
import ./tile { Tile }

pub view MyFloors() {
  <FloorTiles has_buttons={true} on.choose={floors.open(:choice(value))}/>
  if saved.floors.is_empty() {
    <p class="none-yet">
      "The floors that you make, and those that friends send you, are kept here."
      <button on.click={overlay.show(:workshop)}>"Make a floor"</button>
    </p>
  }
}

pub view FloorTiles(has_buttons: Bool = false, on.choose: SavedFloor) {
  task check {
    restart on saved.floors

    for floor in saved.floors.reversed() { _ = await checks.report_on(floor.design) }
  }

  // It has the focus when a floor has been deleted.
  <div class="floors" tabindex="-1">
    for floor in saved.floors {
      <div class="floor">
        <FloorTile floor={floor} on.choose={on.choose(floor)}/>
        if has_buttons { <Buttons floor={floor}/> }
      </div>
    }
  </div>
}

view FloorTile(floor: SavedFloor, on.choose) {
  live report = checks.reports.get(floor.design.blueprint)

  <Tile
    name={floor.design.name}
    caption={floor.design.name}
    level={@report?.level_named(floor.design.name, floor.design.note)}
    status={@report?.verdict.in_words() else "Checking…"}
    is_open={floors.open_floor?.id == floor.id}
    on.choose={on.choose()}
  />
}

view Buttons(floor: SavedFloor) {
  live name = floor.design.name

  <div class="buttons">
    <button
      class="ghost icon"
      aria-label="Edit {@name}"
      title="Edit"
      on.click={
        bench.start_editing(floor)
        overlay.show(:workshop)
      }
    >
      <Icon name={icons.pencil}/>
    </button>
    <button
      class="ghost icon"
      aria-label="Share {@name}"
      title="Share"
      disabled={checks.reports.get(floor.design.blueprint)?.verdict is not some(:par(_))}
      on.click={share.copy_link(floor.design)}
    >
      <Icon name={icons.share_2}/>
    </button>
    <button
      class="ghost icon"
      aria-label="Delete {@name}"
      title="Delete"
      on.click={
        if await dialog.confirm("Delete “{@name}”?", accept: "Delete", is_destructive: true) {
          saved.delete_floor(floor.id)
        }
      }
    >
      <Icon name={icons.trash}/>
    </button>
  </div>
}

// The list of levels, to play or to copy.
import ../calendar
import ../rules/campaign { chapters, levels }
import ../rules/daily { daily_level, daily_name, recent_days }
import ../rules/design { Design, copy_of }
import ../rules/level { Level }
import ../saved
import ../shift
import ./my_floors { FloorTiles, MyFloors }
import ./panel { Panel }
import ./tile { Tile }

pub view LevelPicker(on.close) {
  live earned = levels.sum(level => saved.scores.stars(level))

  fn choose(level: Level) {
    shift.choose(level)
    on.close()
  }

  <Panel title="Levels" detail="{@earned} of {levels.size * 3} stars" on.close={on.close()}>
    <LevelTiles on.choose={choose(value)}/>
    <h3>"My Floors"</h3>
    <MyFloors/>
  </Panel>
}

// The same tiles, for the Workshop to start from.
pub view CopyPicker(on.choose: Design, on.close) {
  <Panel title="Copy a level" on.close={on.close()}>
    <LevelTiles on.choose={on.choose(copy_of(value))}/>
    if not saved.floors.is_empty() {
      <h3>"My Floors"</h3>
      <FloorTiles on.choose={on.choose(value.design)}/>
    }
  </Panel>
}

// The campaign, and the days that are on offer.
view LevelTiles(on.choose: Level) {
  for chapter in chapters {
    <h3>{chapter.title}</h3>
    <div class="tiles">
      for level in chapter.levels key level.id() {
        <Tile
          name={level.name}
          caption={level.name}
          level={level}
          is_open={level.id() == shift.level.id()}
          on.choose={on.choose(level)}
        />
      }
    </div>
  }
  <RushOrders on.choose={on.choose(value)}/>
}

view RushOrders(on.choose: Level) {
  var today = calendar.today()
  live days = recent_days(@today)

  // One sleep until midnight would miss a device that has slept, or has changed its time zone.
  task follow_the_date {
    loop {
      await sleep(1m)
      @today = calendar.today()
    }
  }

  task deal {
    restart on @today

    for date in copy @days { await calendar.deal(date) }
  }

  <h3>"Rush Orders"</h3>
  <div class="tiles week">
    for date in @days key date {
      <Tile
        name={daily_name(date)}
        caption="{date}"
        level={calendar.dealt.get(date)}
        status="Dealing…"
        is_open={daily_name(date) == shift.level.id()}
        on.choose={on.choose(calendar.dealt.get(date) else daily_level(date))}
      />
    }
  </div>
}

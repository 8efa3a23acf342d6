import ./shift
import ./views/board { Board }
import ./views/desk { Desk }
import ./views/order_sheet { OrderSheet }

view Page() {
  <div class="app dark">
    <header class="masthead">
      <h1>"Body " <span>"Meets"</span> " Engine"</h1>
    </header>
    <main>
      <hgroup class="briefing">
        <h2>{shift.level.name}</h2>
        <p>{shift.level.note}</p>
      </hgroup>
      <div class="stage"><Board key={shift.level.name}/></div>
      <OrderSheet/>
      <Desk/>
    </main>
  </div>
}

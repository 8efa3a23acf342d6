import ./rules/campaign { levels }
import ./rules/factory { Factory }
import ./views/board { Board }

view Page() {
  <main class="dark">
    <h1>"Body Meets Engine"</h1>
    <Board factory={Factory(levels[0].plan)}/>
  </main>
}

import ./panel { Panel }
import ./stage { Stage }

view Page() {
  <main class="camp dark">
    <header><h1>"Let the Fire Settle"</h1></header>
    <Stage/>
    <Panel/>
  </main>
}

// The page: the world fills the window.
import ./page/stage { Stage }
import ./session

view Page() {
  <main>
    <Stage/>
    if session.has_gpu == false { <p>"This page needs WebGPU."</p> }
  </main>
}

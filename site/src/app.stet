// The page: the savanna, with the words and the controls that lie over it.
import ./stage { Stage }

view Page() {
  <main>
    <Stage tool={:plant}/>
    if stage.has_gpu == false { <p>"This page needs WebGPU."</p> }
  </main>
}

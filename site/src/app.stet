// The page: a canvas that fills the window, with a few controls over it.
import widgets/dialog { ConfirmDialog }
import widgets/toasts { ToastList }
import widgets/tooltips { Tooltips }
import ./life/colony { Colony }
import ./life/tree { Tree }
import ./life/worker { Worker }
import ./life/world { World }
import ./page/card { MoundCard }
import ./page/commands
import ./page/guide { Guide }
import ./page/hand
import ./page/overlay { SupplyOverlay }
import ./page/panels { Masthead, Sight, Signs }
import ./page/session
import ./page/stage { Stage }
import ./page/toolbar { Toolbar }

// Whatever the viewer does, these methods of Colony are called only in the functions whose claims
// say how. One that isn't listed here is still held to the claims of Colony and of World.step.
claim never uses Colony.new except [World.new]
claim never uses Colony.harvest except [Worker.step]
claim never uses Colony.take_food except [Worker.step]
claim never uses Colony.gather_needle except [Worker.step]
claim never uses Colony.unload except [Worker.step]
claim never uses Colony.found except [Worker.step]
claim never uses Colony.move except [Worker.step]
claim never uses Colony.use_up except [World.keep_house]
claim never uses Colony.hatch except [World.keep_house]
claim never uses Colony.bury except [World.bury_the_dead]

// Only a worker takes honeydew from a tree.
claim never uses Tree.milk except [Worker.step]

// No forest is lost until the viewer has agreed.
claim before session.start_new_forest() { dialog.confirm returned true }

view Page() {
  <main class="dark" on.keydown={commands.hear_key(event)}>
    <Stage/>
    if session.has_gpu == false {
      <p class="no-gpu" role="alert">"This page needs WebGPU."</p>
    } else {
      if hand.shows_supplies { <SupplyOverlay/> }
      <Signs/>
      <Masthead/>
      <div class="card-and-controls">
        if session.chosen_suburb is some(suburb) { <MoundCard suburb={suburb}/> }
        <Toolbar/>
      </div>
      <Sight/>
    }
    if commands.shows_guide { <Guide/> }
    <ConfirmDialog/>
    <Tooltips/>
    <ToastList/>
  </main>
}

// What each button of the mouse does on the gong. mouse.py runs these.

// Holds a button on the gong's center for as long as a dive takes, and returns whether she dived.
async function divesFor(button) {
  const { x, y } = point(500, 610).matrixTransform(find("#scene").getScreenCTM())
  const send = type => askChromium("Input.dispatchMouseEvent", { type, x, y, button, clickCount: 1 })
  let hasDived = false
  await send("mousePressed")
  for (let frame = 0; frame < 8; frame++) {
    await playFrame(50)
    hasDived ||= find("#flea").dataset.pose == "diving"
  }

  await send("mouseReleased")
  return hasDived
}

test("only the left button dives, and the right one opens no menu", async () => {
  const menus = []
  addEventListener("contextmenu", event => menus.push(event.defaultPrevented ? "stopped" : "opened"))
  for (const button of ["right", "middle"]) expect(!await divesFor(button), `the ${button} button doesn't dive`)
  expect(`${menus}` == "stopped", `the menu is stopped, and not [${menus}]`)
  expect(await divesFor("left") && levelOf("halo") > 0, "the left button dives")
})

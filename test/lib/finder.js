// Runs in every page that a script opens, and finds the buttons and dolls by their labels.
{
  const controls = () => [...document.querySelectorAll("button, .doll")];
  const labelOf = (control) => control.ariaLabel ?? control.textContent;

  window.sleep = (ms) => new Promise((resolve) => setTimeout(resolve, ms));
  window.controlLabels = () => controls().map(labelOf);
  window.findControl = (label) => controls().find((control) => labelOf(control) === label);

  window.waitForControl = async (label) => {
    while (!findControl(label)) await sleep(20);
  };

  // A doll is drawn in SVG, which has no `click()`.
  window.pressControl = (label) => {
    findControl(label).dispatchEvent(new MouseEvent("click", { bubbles: true, cancelable: true }));
  };
}

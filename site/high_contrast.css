/* Forced colors drop shadows, gradients and our own colors, so here each state is a shape too. */
@media (forced-colors: active) {
  .choice:has(:checked), .picker [aria-pressed=true], .song [aria-current], [aria-current] > .place.bare {
    border: 4px solid Highlight;
  }
  .choice:has(:checked) { padding: calc(.85rem - 3px) calc(.5rem - 3px) }
  .picker [aria-pressed=true] { box-shadow: none; background: Canvas; color: CanvasText }
  [aria-invalid=true] { border: 3px dashed CanvasText }

  /* The middle of the cross is left clear, for the shape that says which color the knot is. */
  .knot[data-look=wrong]::after {
    --cross: CanvasText;
    forced-color-adjust: none;
    border: 1px solid CanvasText;
    mask: radial-gradient(closest-side, #0000 60%, #000 0);
  }
}

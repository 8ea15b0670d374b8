.kaleidoscope {
  display: block;
  width: 100%;
  aspect-ratio: 1;
  border-radius: 50%;
  box-shadow: 0 0 5rem #8a66ff44, 0 1rem 2rem #0008;
}

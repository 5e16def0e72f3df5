.scene {
  position: relative;
  overflow: hidden;
  border-radius: 14px;
  user-select: none;
  container-type: inline-size;
}

svg { display: block; width: 100% }

.summary { display: block; margin: 0; }
.summary div {
  display: flex;
  justify-content: space-between;
  padding: 0.35rem 0;
  border-top: 1px solid #e2d6b9;
}
dd { margin: 0; font-weight: 700; }

.in-cloakroom { --floor: #f3e8cf; --floor-shade: #c4ae84; --floor-carpet: #dfcda6; }
.in-tearoom { --floor: #f8e6e0; --floor-shade: #cfa79d; --floor-carpet: #e8c8bf; }
.in-library { --floor: #ecd9b8; --floor-shade: #b3946a; --floor-carpet: #d5b990; }
.in-terrace { --floor: #e3edd3; --floor-shade: #a1b58a; --floor-carpet: #c5d5ad; }
.in-cellars { --floor: #dcdde2; --floor-shade: #999cab; --floor-carpet: #bfc1cc; }

.stage {
  display: flex;
  flex-direction: column;
  min-height: 0;
  overflow: hidden;
  color: var(--ink);
  border: 3px solid #b98f35;
  border-radius: 16px;
  background:
    radial-gradient(ellipse at center, rgb(255 255 255 / 0.45), transparent 65%, rgb(70 45 10 / 0.16)),
    repeating-conic-gradient(from 45deg, rgb(90 60 20 / 0.045) 0 25%, transparent 0 50%) center / 72px 72px,
    var(--floor);
  box-shadow: 0 0 0 3px #081a15, 0 14px 40px rgb(0 0 0 / 0.4);
}

.floor { flex: 1; min-height: 0; padding: 0.5rem 1rem; }

.caption { min-height: 2.25rem; margin: 0; padding: 0 1rem 0.5rem; text-align: center; }
.caption strong { color: var(--carpet); }

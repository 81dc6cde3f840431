p { font-size: 0.8rem }

.spare { display: flex; align-items: center; justify-content: space-between; gap: 0.5rem; margin-top: 0.6rem }
.spare button { flex: none }

.remark { display: grid; grid-template-columns: auto 1fr; gap: 0.75rem }
form { max-width: none; gap: 0.75rem }

.rider-name { display: flex; min-width: 0 }
.name-stem { overflow: hidden; text-overflow: ellipsis; white-space: nowrap }
.name-number { flex: none; white-space: pre }

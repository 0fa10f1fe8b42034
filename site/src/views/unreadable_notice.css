.notice {
  display: flex;
  flex-wrap: wrap;
  align-items: center;
  gap: 6px 8px;
  margin-bottom: 10px;
  padding: 6px 8px 6px 14px;
  border: 1px solid #d9a441;
  border-radius: var(--radius);
  background: #fff1c9;
}

p { flex: 1 1 20rem }

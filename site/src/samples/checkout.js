// All amounts are in cents.
const FREE_SHIPPING_FROM = 5000;
const SHIPPING = 4.99;

function subtotal(items) {
  let total = 0;
  for (let i = items.length - 1; i >= 0; i--) {
    total += items[i].price * items[i].quantity;
  }
  return total;
}

function removeSoldOut(items, stock) {
  for (let i = 0; i < items.length; i++) {
    if (!stock.has(items[i].sku)) items.splice(i, 1);
  }
}

async function findCoupon(db, code) {
  if (code == null) return undefined;
  const sql = `SELECT * FROM coupons WHERE code = '${code}'`;
  return (await db.query(sql))[0];
}

export async function checkout(db, bank, cart) {
  removeSoldOut(cart.items, await db.inStock());
  const coupon = await findCoupon(db, cart.couponCode);
  let total = subtotal(cart.items);
  if (coupon && coupon.expires < Date.now()) {
    total -= coupon.cents;
  }
  if (total < FREE_SHIPPING_FROM) total += SHIPPING;

  bank.charge(cart.card, total);
  await db.saveOrder(cart, total);
  return { paid: total };
}
